<svg xmlns="http://www.w3.org/2000/svg" viewBox="0 0 32 32">
  <path d="M2 30V2h28v17H19v11z" fill="#e6bf83" stroke="#5b3d1e" stroke-width="2" stroke-linejoin="round"/>
  <path d="M19 25 2 21M19 21 2 9M21 19 9 2M25 19 21 2" stroke="#5b3d1e" stroke-width="1.5"/>
</svg>
