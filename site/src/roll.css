.roll { max-height: 16rem; overflow-y: auto; overflow-wrap: anywhere }
