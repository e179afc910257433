.night-change { flex-basis: 100%; color: var(--warning); font-size: .875rem; font-weight: 600 }
