<svg xmlns="http://www.w3.org/2000/svg" viewBox="0 0 16 16">
  <path d="M3 6h10v6H3z" fill="#55cde6"/>
  <path d="M0 15V6h1V3h3v5h2v3h4V8h2V4h3v3h1v8z" fill="#77625c"/>
  <path d="M12 4h3v3h-3z" fill="#d9d0c6"/>
</svg>
