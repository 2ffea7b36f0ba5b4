<svg xmlns='http://www.w3.org/2000/svg' width='296' height='166' viewBox='-20 -20 296 166' font-family='Arial, Helvetica, Liberation Sans, sans-serif' text-anchor='middle' fill='#1f2430'>
<rect x='-20' y='-20' width='296' height='166' fill='#fff'/>
<path class='tint' d='M 135 30 A 16 16 0 0 1 151 14 L 235 14 A 16 16 0 0 1 251 30 L 251 105 A 16 16 0 0 1 235 121 L 151 121 A 16 16 0 0 1 135 105 Z' fill='#1f66c1' fill-opacity='0.08'/>
<path class='tint' d='M 5 30 A 16 16 0 0 1 21 14 L 109 14 A 16 16 0 0 1 125 30 L 125 105 A 16 16 0 0 1 109 121 L 21 121 A 16 16 0 0 1 5 105 Z' fill='#c94f0c' fill-opacity='0.08'/>
<g class='patch' fill='#fff' font-weight='bold'><path d='M 135 30 A 16 16 0 0 1 151 14 L 235 14 A 16 16 0 0 1 251 30 L 251 105 A 16 16 0 0 1 235 121 L 151 121 A 16 16 0 0 1 135 105 Z' fill='none' stroke='#1f66c1' stroke-width='2' stroke-dasharray='none'/><rect x='144' y='4' width='53' height='20' rx='10' fill='#1f66c1'/><text font-size='13'><tspan x='170' y='18'>Free</tspan></text></g>
<g class='patch' fill='#fff' font-weight='bold'><path d='M 5 30 A 16 16 0 0 1 21 14 L 109 14 A 16 16 0 0 1 125 30 L 125 105 A 16 16 0 0 1 109 121 L 21 121 A 16 16 0 0 1 5 105 Z' fill='none' stroke='#c94f0c' stroke-width='2' stroke-dasharray='none'/><rect x='14' y='4' width='45' height='20' rx='10' fill='#c94f0c'/><text font-size='13'><tspan x='36' y='18'>Pro</tspan></text></g>
<g class='item'><rect x='144' y='46' width='98' height='24' rx='5' fill='#fff' stroke='#c9ced8'/><text font-size='13'><tspan x='193' y='62'>Stockage: 10</tspan></text></g>
<g class='item'><rect x='144' y='74' width='98' height='24' rx='5' fill='#fff' stroke='#c9ced8'/><text font-size='13'><tspan x='193' y='90'>​ Table…</tspan></text></g>
<g class='item'><rect x='14' y='32' width='102' height='24' rx='5' fill='#fff' stroke='#c9ced8'/><text font-size='13'><tspan x='65' y='48'>Stockage : 10</tspan></text></g>
<g class='item'><rect x='14' y='60' width='102' height='24' rx='5' fill='#fff' stroke='#c9ced8'/><text font-size='13'><tspan x='65' y='76'>Membr…: 5</tspan></text></g>
<g class='item'><rect x='14' y='88' width='102' height='24' rx='5' fill='#fff' stroke='#c9ced8'/><text font-size='13'><tspan x='65' y='104'>Membr…: 50</tspan></text></g>
</svg>
