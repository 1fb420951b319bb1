.roll { max-height: 16rem; overflow-y: auto; overflow-wrap: anywhere }
.alert { margin: 0 }
