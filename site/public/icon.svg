<svg xmlns="http://www.w3.org/2000/svg" viewBox="0 0 2 2" shape-rendering="crispEdges">
  <rect width="1" height="1" fill="#12b0e8"/>
  <rect x="1" width="1" height="1" fill="#e6308c"/>
  <rect y="1" width="1" height="1" fill="#ffdd1f"/>
  <rect x="1" y="1" width="1" height="1" fill="#2b282b"/>
</svg>
