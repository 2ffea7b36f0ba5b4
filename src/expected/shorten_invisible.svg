<svg xmlns='http://www.w3.org/2000/svg' width='176' height='166' viewBox='-20 -20 176 166' font-family='Arial, Helvetica, Liberation Sans, sans-serif' text-anchor='middle' fill='#1f2430'>
<rect x='-20' y='-20' width='176' height='166' fill='#fff'/>
<path class='tint' d='M 5 30 A 16 16 0 0 1 21 14 L 115 14 A 16 16 0 0 1 131 30 L 131 105 A 16 16 0 0 1 115 121 L 21 121 A 16 16 0 0 1 5 105 Z' fill='#1f66c1' fill-opacity='0.08'/>
<g class='patch' fill='#fff' font-weight='bold'><path d='M 5 30 A 16 16 0 0 1 21 14 L 115 14 A 16 16 0 0 1 131 30 L 131 105 A 16 16 0 0 1 115 121 L 21 121 A 16 16 0 0 1 5 105 Z' fill='none' stroke='#1f66c1' stroke-width='2' stroke-dasharray='none'/><rect x='14' y='4' width='45' height='20' rx='10' fill='#1f66c1'/><text font-size='13'><tspan x='36' y='18'>Pro</tspan></text></g>
<g class='item'><rect x='14' y='32' width='108' height='24' rx='5' fill='#fff' stroke='#c9ced8'/><text font-size='13'><tspan x='68' y='48'>Daten­schutz</tspan></text></g>
<g class='item'><rect x='14' y='60' width='108' height='24' rx='5' fill='#fff' stroke='#c9ced8'/><text font-size='13'><tspan x='68' y='76'>Zeit­erfass…</tspan></text></g>
<g class='item'><rect x='14' y='88' width='108' height='24' rx='5' fill='#fff' stroke='#c9ced8'/><text font-size='13'><tspan x='68' y='104'>Dashboard…</tspan></text></g>
</svg>
