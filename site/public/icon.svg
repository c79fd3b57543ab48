<svg xmlns="http://www.w3.org/2000/svg" viewBox="0 0 7 7" shape-rendering="crispEdges">
  <path fill="#fffdf7" d="M0 1h1V0h4v1h1v5H1V5H0z"/>
  <path fill="#4aa8ff" d="M1 1h4v2h2v4H6V4H5v1H1z"/>
  <path fill="#26223d" d="M1 0h4v1H1zM0 1h1v4H0zM1 5h4v1H1zM5 1h1v2H5zM5 4h1v1H5z"/>
</svg>
