<defs>
<linearGradient id="sky" x2="0" y2="1"><stop stop-color="#0d1233"/><stop offset=".6" stop-color="#27306e"/><stop offset="1" stop-color="#6b4f8f"/></linearGradient>
<pattern id="stars" width="233" height="120" patternUnits="userSpaceOnUse"><g fill="#fff8dc"><circle cx="14" cy="14" r="1"/><circle cx="58" cy="9" r=".7"/><circle cx="97" cy="19" r="1.2"/><circle cx="141" cy="8" r=".8"/><circle cx="189" cy="21" r="1"/><circle cx="222" cy="11" r=".6"/><g opacity=".5"><circle cx="9" cy="66" r=".8"/><circle cx="120" cy="88" r=".8"/><circle cx="170" cy="60" r=".6"/><circle cx="216" cy="82" r=".9"/></g></g></pattern>
<pattern id="skyline" width="264" height="132" patternUnits="userSpaceOnUse"><path fill="#10142e" d="M0 132v-16h6l11-10 11 10h5v-14h22v19h7v-9l9-8 9 8v6h10v-15l7-15 7 15v11h18l7 7h9v-12h4v-6h5v6h17v14h8l12-12 12 12v-17h5v-5h14v5h5v15h9v-8l10-9 10 9v5h15v16z"/><path fill="#ffd772" d="M15 118h4v5h-4zM38 108h4v5h-4zM47 117h4v5h-4zM69 114h4v5h-4zM95 106h4v6h-4zM113 120h4v5h-4zM151 115h4v5h-4zM182 120h4v5h-4zM202 111h4v5h-4zM211 120h4v5h-4zM237 115h4v5h-4z"/></pattern>
<path id="moon" fill="#fff3c4" d="M4-17a17 17 0 1 0 13 25a15 15 0 0 1-13-25z"/>
<rect id="lot" width="48" height="48" fill="#171c40"/>
<g id="house0"><use href="#lot"/><path fill="#39427f" d="M7 44V20H4L24 4l8 6.4V6h5v8.4L44 20h-3v24z"/></g>
<g id="house1"><use href="#lot"/><path fill="#4a3d7a" d="M6 44V15h6v-5h6V5h12v5h6v5h6v29z"/></g>
<g id="house2"><use href="#lot"/><path fill="#2c4c78" d="M7 44V17H4l6-10h3V4h5v3h20l6 10h-3v27z"/></g>
<g id="windows0"><path fill="#8f9ad6" d="M13 23h8v9h-8zM21 13h6v5h-6z"/><path fill="#171c40" d="M27 44V30a4 4 0 0 1 8 0v14z"/></g>
<g id="windows1"><path fill="#a394d4" d="M12 20h6v8h-6zM30 20h6v8h-6zM22 11h4v6h-4z"/><path fill="#171c40" d="M20 44V34a4 4 0 0 1 8 0v10z"/></g>
<g id="windows2"><path fill="#86aad6" d="M12 20h7v6h-7zM29 20h7v6h-7zM26 31h10v7H26z"/><path fill="#171c40" d="M12 31h8v13h-8z"/></g>
<linearGradient id="fading"><stop stop-color="#ffd36b" stop-opacity=".5"/><stop offset="1" stop-color="#ffb347" stop-opacity=".22"/></linearGradient>
<g id="beam" fill="url(#fading)"><rect y="-24" width="1" height="48" opacity=".6"/><rect y="-15" width="1" height="30" opacity=".6"/><rect y="-7" width="1" height="14"/></g>
<radialGradient id="halo"><stop stop-color="#fffbe6"/><stop offset=".35" stop-color="#ffeeaa" stop-opacity=".85"/><stop offset=".6" stop-color="#ffd36b" stop-opacity=".3"/><stop offset="1" stop-color="#ffb347" stop-opacity="0"/></radialGradient>
<g id="lamp"><circle cx="24" cy="22" r="44" fill="url(#halo)"/><path fill="#fff" stroke="#4a2c1c" stroke-width="1.8" stroke-linejoin="round" d="M15 14h18l-4 15H19z"/><path fill="#ffb627" d="M24 17c4 4 4 9 0 9s-4-5 0-9z"/><path fill="#4a2c1c" d="M12 14l10-7V4h4v3l10 7zM19 29h10l-3.5 4v8l4.5 3H18l4.5-3v-8z"/></g>
</defs>
