#words { width: 100%; height: 3rem; font-size: 1.3rem; font-weight: 700; letter-spacing: 0.12em; text-transform: uppercase }
#words::placeholder { font-size: 1rem; font-weight: 400; letter-spacing: 0; text-transform: none }
.stack { --gap: 0.5rem }
meter { --primary: #1d7f4c; width: 100% }
