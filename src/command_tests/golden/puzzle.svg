<svg xmlns="http://www.w3.org/2000/svg" width="496" height="100" viewBox="0 0 496 100">
<rect width="496" height="100" fill="#f7f1e1"/>
<g fill="none" transform="translate(12 12)">
<path d="M24.0,12.0C15.4,12.0 12.0,15.4 12.0,24.0C12.0,32.6 15.4,36.0 24.0,36.0C32.6,36.0 41.3,30.7 48.0,24.0C54.7,17.3 63.4,12.0 72.0,12.0C80.6,12.0 89.3,17.3 96.0,24.0C102.7,30.7 111.4,36.0 120.0,36.0C128.6,36.0 132.0,32.6 132.0,24.0C132.0,15.4 128.6,12.0 120.0,12.0C111.4,12.0 102.7,17.3 96.0,24.0C89.3,30.7 80.6,36.0 72.0,36.0C63.4,36.0 54.7,30.7 48.0,24.0C41.3,17.3 32.6,12.0 24.0,12.0Z" stroke="#2b2118" stroke-width="16"/>
<path d="M24.0,12.0C15.4,12.0 12.0,15.4 12.0,24.0C12.0,32.6 15.4,36.0 24.0,36.0C32.6,36.0 41.3,30.7 48.0,24.0C54.7,17.3 63.4,12.0 72.0,12.0C80.6,12.0 89.3,17.3 96.0,24.0C102.7,30.7 111.4,36.0 120.0,36.0C128.6,36.0 132.0,32.6 132.0,24.0C132.0,15.4 128.6,12.0 120.0,12.0C111.4,12.0 102.7,17.3 96.0,24.0C89.3,30.7 80.6,36.0 72.0,36.0C63.4,36.0 54.7,30.7 48.0,24.0C41.3,17.3 32.6,12.0 24.0,12.0Z" stroke="#dfa633" stroke-width="11" stroke-linecap="round"/>
<path d="M36.7,32.5C40.8,30.4 44.6,27.4 48.0,24.0C51.4,20.6 55.2,17.6 59.3,15.5M107.3,15.5C103.2,17.6 99.4,20.6 96.0,24.0C92.6,27.4 88.8,30.4 84.7,32.5" stroke="#2b2118" stroke-width="16"/>
<path d="M36.7,32.5C40.8,30.4 44.6,27.4 48.0,24.0C51.4,20.6 55.2,17.6 59.3,15.5M107.3,15.5C103.2,17.6 99.4,20.6 96.0,24.0C92.6,27.4 88.8,30.4 84.7,32.5" stroke="#dfa633" stroke-width="11" stroke-linecap="round"/>
<g stroke-linecap="round">
<path d="" stroke="#b9ab8e" stroke-width="3"/>
<path d="M48.0,9.6L48.0,38.4M96.0,9.6L96.0,38.4" stroke="#ffffff" stroke-width="9"/>
<path d="M48.0,9.6L48.0,38.4M96.0,9.6L96.0,38.4" stroke="#b3122b" stroke-width="5" stroke-dasharray="0 7.1"/>
</g></g><text x="12" y="88" font-family="serif" font-size="14" fill="#2b2118">Which dotted walls make one strand, repeating every column?</text></svg>
