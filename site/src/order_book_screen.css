.reason { display: block; max-width: 24rem; white-space: normal; overflow-wrap: break-word }
