.handbook h2.row { font-size: 0.95rem }
p { white-space: pre-line; overflow-wrap: anywhere }
textarea { width: 100% }
