.headline { max-width: 70vw; overflow-wrap: anywhere; white-space: normal }
