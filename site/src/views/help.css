.help { width: 36rem }
p { margin: 0 }
