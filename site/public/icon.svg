<svg xmlns="http://www.w3.org/2000/svg" viewBox="0 0 32 32">
  <rect width="32" height="32" rx="4" fill="#dcb35c"/>
  <path d="M4 5h24v27H4z" fill="#17403c"/>
  <path d="M12 5h8v27h-8z" fill="#f6ead0"/>
  <path d="M12 20h8v6h-8z" fill="#d9573f"/>
</svg>
