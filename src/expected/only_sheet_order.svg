<svg xmlns='http://www.w3.org/2000/svg' width='156' height='220' viewBox='-20 -20 156 220' font-family='Arial, Helvetica, Liberation Sans, sans-serif' text-anchor='middle' fill='#1f2430'>
<rect x='-20' y='-20' width='156' height='220' fill='#fff'/>
<path class='tint' d='M 5 30 A 16 16 0 0 1 21 14 L 95 14 A 16 16 0 0 1 111 30 L 111 113 A 16 16 0 0 1 95 129 L 21 129 A 16 16 0 0 1 5 113 Z' fill='#1f66c1' fill-opacity='0.08'/>
<path class='tint' d='M 11 88 A 10 10 0 0 1 21 78 L 95 78 A 10 10 0 0 1 105 88 L 105 159 A 16 16 0 0 1 89 175 L 27 175 A 16 16 0 0 1 11 159 Z' fill='#c94f0c' fill-opacity='0.08'/>
<g class='patch' fill='#fff' font-weight='bold'><path d='M 5 30 A 16 16 0 0 1 21 14 L 95 14 A 16 16 0 0 1 111 30 L 111 113 A 16 16 0 0 1 95 129 L 21 129 A 16 16 0 0 1 5 113 Z' fill='none' stroke='#1f66c1' stroke-width='2' stroke-dasharray='none'/><rect x='20' y='4' width='45' height='20' rx='10' fill='#1f66c1'/><text font-size='13'><tspan x='42' y='18'>Pro</tspan></text></g>
<g class='patch' fill='#fff' font-weight='bold'><path d='M 11 88 A 10 10 0 0 1 21 78 L 95 78 A 10 10 0 0 1 105 88 L 105 159 A 16 16 0 0 1 89 175 L 27 175 A 16 16 0 0 1 11 159 Z' fill='none' stroke='#c94f0c' stroke-width='2' stroke-dasharray='none'/><rect x='20' y='68' width='60' height='20' rx='10' fill='#c94f0c'/><text font-size='13'><tspan x='50' y='82'>Team</tspan></text></g>
<g class='item'><rect x='20' y='142' width='76' height='24' rx='5' fill='#fff' stroke='#c9ced8'/><text font-size='13'><tspan x='58' y='158'>Seats: 10</tspan></text></g>
<g class='item'><rect x='23' y='32' width='69' height='24' rx='5' fill='#fff' stroke='#c9ced8'/><text font-size='13'><tspan x='57' y='48'>Seats: 5</tspan></text></g>
<g class='item'><rect x='27' y='96' width='62' height='24' rx='5' fill='#fff' stroke='#c9ced8'/><text font-size='13'><tspan x='58' y='112'>Boards</tspan></text></g>
</svg>
