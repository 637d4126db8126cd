.choice-text { flex: 1 }
.choice-text input { width: 100% }
fieldset > button { justify-self: start }
