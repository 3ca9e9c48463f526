<svg xmlns="http://www.w3.org/2000/svg" viewBox="-200 -200 400 400">
  <defs>
    <radialGradient id="glaze" cx="0.4" cy="0.35" r="0.75">
      <stop offset="0" stop-color="#fff"/>
      <stop offset="1" stop-color="#eef1f4"/>
    </radialGradient>
    <g id="tulip">
      <path d="M0-152v-16" fill="none" stroke="#1f4494" stroke-width="1.4"/>
      <path d="M0-165c-8-1-10-9-9-17 3 1 5 3 6 5 0-3 1-6 3-8 2 2 3 5 3 8 1-2 3-4 6-5 1 8-1 16-9 17z" fill="#1f4494"/>
      <path d="M0-153c-8 0-15-5-17-13 8 1 15 6 17 13zM0-153c8 0 15-5 17-13-8 1-15 6-17 13z" fill="#6f90cf"/>
      <g transform="rotate(11.25) translate(0 -172)" fill="#6f90cf">
        <circle cy="-5.5" r="3.2"/><circle cy="5.5" r="3.2"/><circle cx="-5.5" r="3.2"/><circle cx="5.5" r="3.2"/>
        <circle r="2.2" fill="#1f4494"/><circle cy="15" r="1.5" fill="#1f4494"/>
      </g>
    </g>
    <g id="quarter">
      <use href="#tulip"/><use href="#tulip" transform="rotate(22.5)"/>
      <use href="#tulip" transform="rotate(45)"/><use href="#tulip" transform="rotate(67.5)"/>
    </g>
  </defs>
  <circle r="198" fill="url(#glaze)" stroke="#1f4494" stroke-width="3"/>
  <circle r="170" fill="none" stroke="#e4ebf8" stroke-width="42"/>
  <use href="#quarter"/><use href="#quarter" transform="rotate(90)"/>
  <use href="#quarter" transform="rotate(180)"/><use href="#quarter" transform="rotate(270)"/>
  <g fill="none" stroke="#1f4494">
    <circle r="191.5" stroke-width="0.8"/>
    <circle r="149" stroke-width="2"/>
    <circle r="143" stroke-width="2.6" stroke-linecap="round" stroke-dasharray="0 9.359"/>
  </g>
</svg>
