#camera { height: 100% }
