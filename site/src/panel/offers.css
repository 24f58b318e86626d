.offers { display: grid; gap: 10px; scroll-margin: 14px; }
.tile { --portrait-size: 54px; gap: 8px; }
