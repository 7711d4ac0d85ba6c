form { display: grid; gap: 0.5rem; }
form button { width: 100%; }
