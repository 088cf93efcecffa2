<svg xmlns="http://www.w3.org/2000/svg" viewBox="-22 -42 44 44" stroke="#33240f" stroke-width="2.5" stroke-linecap="round">
  <path d="M0 0v-12M-6 0h12"/>
  <path fill="#4d7c2f" d="M0-8c-15 0-14-12-10-19q3-9 10-13q7 4 10 13c4 7 5 19-10 19z"/>
</svg>
