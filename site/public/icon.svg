<svg xmlns="http://www.w3.org/2000/svg" viewBox="0 0 32 32">
  <path fill="#0f766e" d="M0 0h10v10H0zM0 22h10v10H0z"/>
  <path fill="#e8684a" d="M11 0h10v10H11zM0 11h10v10H0z"/>
  <path fill="#6cbfb0" d="M22 0h10v10H22zM11 11h10v10H11z"/>
</svg>
