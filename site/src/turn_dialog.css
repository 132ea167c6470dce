.turn-dialog { width: 36rem }
.top { align-items: start; flex-wrap: nowrap }
.marks { flex: none; flex-wrap: nowrap }
