<svg xmlns="http://www.w3.org/2000/svg" viewBox="0 0 32 32">
  <rect width="32" height="32" rx="7" fill="#1f5f7a"/>
  <path d="M4 9h11v4H4zM17 9h11v4H17zM12 14.5h8L18 18v8h-4v-8z" fill="#fff"/>
</svg>
