<svg xmlns="http://www.w3.org/2000/svg" viewBox="-57 -90 120 120">
  <rect x="-57" y="-90" width="120" height="120" rx="26" fill="#6fb844"/>
  <path d="M-46-22C-48-46-28-58-6-57C14-57 26-52 36-42C44-35 53-27 52-20C51-11 38-6 26-5C6-2-22-1-34-5C-42-8-45-14-46-22Z" fill="#fffaf0" stroke="#4a3020" stroke-width="4"/>
  <path d="M-44-22C-46-45-28-56-6-55C-18-44-8-24-18-5C-36-5-43-10-44-22ZM12-53C22-51 29-48 35-41C42-33 38-16 26-12C10-10 2-38 12-53Z" fill="#e58c3c"/>
  <circle cx="30" cy="-34" r="6" fill="#2b1d17"/>
</svg>
