.doubt { font-style: italic; white-space: normal; }
.doubt.warning { font-weight: 600; }
