.toolbar { --gap: 0.25rem; }
.example { display: grid; text-align: start; }
