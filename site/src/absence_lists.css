li { align-items: center }
.when { text-align: end }
.when small { display: block }
.span { flex: 1 }

.ends { display: grid; grid-template-columns: minmax(0, 3fr) minmax(0, 2fr); gap: .75rem }
.ends input { width: 100% }
