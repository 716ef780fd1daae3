p, ul { margin: 0; }
.link { font: inherit; font-weight: 600; text-decoration: underline; }
