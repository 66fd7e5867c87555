.unread { display: flex; flex-wrap: wrap; align-items: center; justify-content: space-between; gap: 0.75rem }
p { flex: 1 1 24rem }

@media print {
  .row { display: none }
}
