.cover-dialog { width: 36rem }
.top { align-items: start; flex-wrap: nowrap }
