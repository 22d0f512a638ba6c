<svg xmlns="http://www.w3.org/2000/svg" viewBox="0 0 40 40">
  <path d="M20 17 38 26 20 35 2 26Z" fill="#5b6b7a"/>
  <path d="M2 26v3l18 9 18-9v-3l-18 9Z" fill="#3a4754"/>
  <path d="M20 4 38 13 20 22 2 13Z" fill="#5fd4c4" fill-opacity=".8"/>
  <path d="M2 13v4l18 9 18-9v-4l-18 9Z" fill="#0d8577" fill-opacity=".9"/>
  <path d="m13 13 9-4.5M18 15.5l9-4.5" stroke="#fff" stroke-width="1.5" stroke-linecap="round"/>
</svg>
