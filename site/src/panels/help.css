.key { display: flex; flex-wrap: wrap; gap: 0 0.9rem; }
.sand { max-width: 18rem; }
