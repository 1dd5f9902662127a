// A floating home at dusk, with its meter behind the dock's locked gate. It's only decoration.

pub view Harbor() {
  <svg class="harbor" viewBox="0 0 440 190" aria-hidden="true">
    <circle cx="392" cy="34" r="15" fill="#f7e7bd"/>
    <Dock/>
    <path d="M168 118 Q200 150 236 128" fill="none" stroke="#9fc3c4" stroke-width="1.5"/>
    <g class="afloat"><Home/></g>
    <g stroke="#f6c667" stroke-width="2" stroke-linecap="round" opacity="0.45">
      <path d="M252 172h26M258 180h14M340 172h34M348 180h18"/>
    </g>
    <g stroke="#7fb4b8" stroke-width="2" stroke-linecap="round" opacity="0.4">
      <path d="M8 168h60M88 168h96M40 179h50M130 179h70M396 168h36"/>
    </g>
  </svg>
}

view Dock() {
  <g fill="#6f5a48">
    <rect x="18" y="140" width="8" height="24"/>
    <rect x="104" y="140" width="8" height="24"/>
    <rect x="190" y="140" width="8" height="24"/>
  </g>
  <rect x="4" y="138" width="222" height="7" rx="2" fill="#a98a68"/>
  <g fill="none" stroke="#9fc3c4" stroke-width="2.5" stroke-linecap="round">
    <path d="M44 138V74M116 138V74M44 88Q80 62 116 88M44 128h72"/>
    <path d="M56 128V81M68 128V76M80 128V75M92 128V76M104 128V81" stroke-width="1.5"/>
  </g>
  <path d="M75 103v-4a5 5 0 0 1 10 0v4" fill="none" stroke="#f6c667" stroke-width="2.5"/>
  <rect x="72" y="102" width="16" height="13" rx="2" fill="#f6c667"/>
  <rect x="159" y="116" width="6" height="22" fill="#9fc3c4"/>
  <rect x="148" y="86" width="28" height="36" rx="4" fill="#cfe2e0"/>
  <circle cx="162" cy="101" r="10" fill="#fff" stroke="#0c3b45" stroke-width="1.5"/>
  <path d="M162 102l5-6" stroke="#d9553f" stroke-width="2" stroke-linecap="round"/>
}

view Home() {
  <rect x="338" y="40" width="10" height="30" fill="#6f5a48"/>
  <rect x="240" y="86" width="142" height="62" fill="#d9664f"/>
  <path d="M240 100h142M240 114h142M240 128h142" stroke="#c4573f"/>
  <path d="M228 90L268 54h86l40 36z" fill="#e9ddc7"/>
  <rect x="254" y="102" width="24" height="24" rx="2" fill="#f6c667"/>
  <path d="M266 102v24M254 114h24" stroke="#c4573f" stroke-width="2"/>
  <rect x="296" y="102" width="24" height="46" rx="2" fill="#0c3b45"/>
  <circle cx="314" cy="127" r="1.6" fill="#f6c667"/>
  <circle cx="354" cy="114" r="12" fill="#f6c667" stroke="#e9ddc7" stroke-width="3"/>
  <rect x="230" y="147" width="186" height="13" rx="4" fill="#a98a68"/>
  <path d="M382 128h28v19M396 128v19" fill="none" stroke="#e9ddc7" stroke-width="2"/>
}
