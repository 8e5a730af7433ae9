<g transform="translate(24 100)">
<path class="held" d="M0 -4h30"/><circle class="today" cx="30" cy="-4" r="3"/>
<text x="42">Rooms held so far</text>
<path class="range" d="M210 -13v18"/><path class="ahead" d="M180 -4h30"/>
<circle class="final" cx="210" cy="-4" r="3.5"/>
<text x="222">Likely final count, and its range</text>
<rect class="band" x="430" y="-14" width="30" height="20"/>
<rect class="core" x="430" y="-9" width="30" height="10"/><path class="median" d="M430 -4h30"/>
<text x="472">Matching past nights: all of them, the middle half, and the median (“usual”)</text>
</g>
