.keeping { display: grid; justify-items: center; gap: 0.75rem; text-align: center }
.row { justify-content: center }
