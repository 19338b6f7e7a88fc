<svg xmlns="http://www.w3.org/2000/svg" viewBox="0 0 32 32">
  <rect width="32" height="32" rx="7" fill="#17262b"/>
  <path d="M 16 4 L 30 20 A 21 21 0 0 1 2 20 Z" fill="#9db3b5"/>
  <ellipse cx="16" cy="18" rx="7.5" ry="5" fill="#17262b"/>
  <ellipse cx="15" cy="18.5" rx="3.6" ry="2.2" fill="#ffb048"/>
  <circle cx="19.6" cy="17.2" r="1.8" fill="#ffb048"/>
</svg>
