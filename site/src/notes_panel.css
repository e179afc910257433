.printed { display: none; white-space: pre-wrap; overflow-wrap: anywhere }
@media print { .printed { display: block } }
