header { flex-wrap: wrap }
h2 { margin-inline-end: auto }
p { max-width: none }
