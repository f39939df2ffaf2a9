<svg xmlns="http://www.w3.org/2000/svg" viewBox="0 0 32 32">
  <rect width="32" height="32" rx="7" fill="#33241d"/>
  <path fill="#c9fbe9" d="M7 28V15a9 9 0 0 1 18 0v13l-4.5-3.5L16 28l-4.5-3.5z"/>
  <path fill="#2f6b5d" d="M8 10l1-6h14l1 5l4 2z"/>
  <path fill="#12382f" d="M12 15h2.5v4H12zM18 15h2.5v4H18z"/>
</svg>
