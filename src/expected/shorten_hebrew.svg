<svg xmlns='http://www.w3.org/2000/svg' width='196' height='110' viewBox='-20 -20 196 110' font-family='Arial, Helvetica, Liberation Sans, sans-serif' text-anchor='middle' fill='#1f2430'>
<rect x='-20' y='-20' width='196' height='110' fill='#fff'/>
<path class='tint' d='M 5 30 A 16 16 0 0 1 21 14 L 135 14 A 16 16 0 0 1 151 30 L 151 49 A 16 16 0 0 1 135 65 L 21 65 A 16 16 0 0 1 5 49 Z' fill='#1f66c1' fill-opacity='0.08'/>
<g class='patch' fill='#fff' font-weight='bold'><path d='M 5 30 A 16 16 0 0 1 21 14 L 135 14 A 16 16 0 0 1 151 30 L 151 49 A 16 16 0 0 1 135 65 L 21 65 A 16 16 0 0 1 5 49 Z' fill='none' stroke='#1f66c1' stroke-width='2' stroke-dasharray='none'/><rect x='14' y='4' width='45' height='20' rx='10' fill='#1f66c1'/><text font-size='13'><tspan x='36' y='18'>Pro</tspan></text></g>
<g class='item'><rect x='14' y='32' width='128' height='24' rx='5' fill='#fff' stroke='#c9ced8'/><text direction='rtl' font-size='13'><tspan x='78' y='48'>לוחות מש…</tspan></text></g>
</svg>
