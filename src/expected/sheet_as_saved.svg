<svg xmlns='http://www.w3.org/2000/svg' width='292' height='318' viewBox='-20 -20 292 318' font-family='Arial, Helvetica, Liberation Sans, sans-serif' text-anchor='middle' fill='#1f2430'>
<rect x='-20' y='-20' width='292' height='318' fill='#fff'/>
<path class='tint' d='M 5 94 A 16 16 0 0 1 21 78 L 231 78 A 16 16 0 0 1 247 94 L 247 211 A 16 16 0 0 1 231 227 L 21 227 A 16 16 0 0 1 5 211 Z' fill='#c94f0c' fill-opacity='0.08'/>
<path class='tint' d='M 11 112 A 10 10 0 0 1 21 102 L 143 102 A 16 16 0 0 1 159 118 L 159 257 A 16 16 0 0 1 143 273 L 27 273 A 16 16 0 0 1 11 257 Z' fill='#1a8547' fill-opacity='0.08'/>
<path class='tint' d='M 17 21 A 7 7 0 0 1 24 14 L 143 14 A 10 10 0 0 1 153 24 L 153 137 A 16 16 0 0 1 137 153 L 33 153 A 16 16 0 0 1 17 137 Z' fill='#1f66c1' fill-opacity='0.08'/>
<g class='patch' fill='#fff' font-weight='bold'><path d='M 5 94 A 16 16 0 0 1 21 78 L 231 78 A 16 16 0 0 1 247 94 L 247 211 A 16 16 0 0 1 231 227 L 21 227 A 16 16 0 0 1 5 211 Z' fill='none' stroke='#c94f0c' stroke-width='2' stroke-dasharray='none'/><rect x='172' y='68' width='45' height='20' rx='10' fill='#c94f0c'/><text font-size='13'><tspan x='194' y='82'>Pro</tspan></text></g>
<g class='patch' fill='#fff' font-weight='bold'><path d='M 11 112 A 10 10 0 0 1 21 102 L 143 102 A 16 16 0 0 1 159 118 L 159 257 A 16 16 0 0 1 143 273 L 27 273 A 16 16 0 0 1 11 257 Z' fill='none' stroke='#1a8547' stroke-width='2' stroke-dasharray='none'/><rect x='26' y='92' width='60' height='20' rx='10' fill='#1a8547'/><text font-size='13'><tspan x='56' y='106'>Team</tspan></text></g>
<g class='patch' fill='#fff' font-weight='bold'><path d='M 17 21 A 7 7 0 0 1 24 14 L 143 14 A 10 10 0 0 1 153 24 L 153 137 A 16 16 0 0 1 137 153 L 33 153 A 16 16 0 0 1 17 137 Z' fill='none' stroke='#1f66c1' stroke-width='2' stroke-dasharray='none'/><rect x='26' y='4' width='53' height='20' rx='10' fill='#1f66c1'/><text font-size='13'><tspan x='52' y='18'>Free</tspan></text></g>
<g class='item'><rect x='54' y='120' width='62' height='24' rx='5' fill='#fff' stroke='#c9ced8'/><text font-size='13'><tspan x='85' y='136'>Boards</tspan></text></g>
<g class='item'><rect x='34' y='166' width='101' height='24' rx='5' fill='#fff' stroke='#c9ced8'/><text font-size='13'><tspan x='84' y='182'>Import, export</tspan></text></g>
<g class='item'><rect x='34' y='194' width='101' height='24' rx='5' fill='#fff' stroke='#c9ced8'/><text font-size='13'><tspan x='84' y='210'># of seats: 10</tspan></text></g>
<g class='item'><rect x='176' y='32' width='57' height='24' rx='5' fill='#fff' stroke='#c9ced8'/><text font-size='13'><tspan x='204' y='48'>Limits</tspan></text></g>
<g class='item'><rect x='39' y='32' width='92' height='24' rx='5' fill='#fff' stroke='#c9ced8'/><text font-size='13'><tspan x='85' y='48'># of seats: 1</tspan></text></g>
<g class='item'><rect x='172' y='120' width='66' height='24' rx='5' fill='#fff' stroke='#c9ced8'/><text font-size='13'><tspan x='205' y='136'>Support</tspan></text></g>
<g class='item'><rect x='26' y='240' width='118' height='24' rx='5' fill='#fff' stroke='#c9ced8'/><text font-size='13'><tspan x='85' y='256'>Support: Priority</tspan></text></g>
</svg>
