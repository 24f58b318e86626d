.offers { display: grid; gap: 10px; scroll-margin: 14px; }
.title { align-items: center; justify-content: space-between; }
.tile { --portrait-size: 54px; gap: 8px; }
