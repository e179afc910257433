.request { display: grid; grid-template-columns: repeat(auto-fit, minmax(8.5rem, 1fr)); gap: 1rem }

.allowed { display: none; margin-top: .35rem; line-height: 1.35 }
.number-field:has(input:invalid) .allowed { display: block }
