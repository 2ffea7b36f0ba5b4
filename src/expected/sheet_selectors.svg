<svg xmlns='http://www.w3.org/2000/svg' width='147' height='180' viewBox='-20 -20 147 180' font-family='Arial, Helvetica, Liberation Sans, sans-serif' text-anchor='middle' fill='#1f2430'>
<rect x='-20' y='-20' width='147' height='180' fill='#fff'/>
<path class='tint' d='M 5 30 A 16 16 0 0 1 21 14 L 86 14 A 16 16 0 0 1 102 30 L 102 119 A 16 16 0 0 1 86 135 L 21 135 A 16 16 0 0 1 5 119 Z' fill='#c94f0c' fill-opacity='0.08'/>
<path class='tint' d='M 11 48 A 10 10 0 0 1 21 38 L 86 38 A 10 10 0 0 1 96 48 L 96 73 A 16 16 0 0 1 80 89 L 27 89 A 16 16 0 0 1 11 73 Z' fill='#1f66c1' fill-opacity='0.08'/>
<g class='patch' fill='#fff' font-weight='bold'><path d='M 5 30 A 16 16 0 0 1 21 14 L 86 14 A 16 16 0 0 1 102 30 L 102 119 A 16 16 0 0 1 86 135 L 21 135 A 16 16 0 0 1 5 119 Z' fill='none' stroke='#c94f0c' stroke-width='2' stroke-dasharray='none'/><rect x='20' y='4' width='67' height='20' rx='10' fill='#c94f0c'/><text font-size='13'><tspan x='53' y='18'>Pro ⭐️</tspan></text></g>
<g class='patch' fill='#fff' font-weight='bold'><path d='M 11 48 A 10 10 0 0 1 21 38 L 86 38 A 10 10 0 0 1 96 48 L 96 73 A 16 16 0 0 1 80 89 L 27 89 A 16 16 0 0 1 11 73 Z' fill='none' stroke='#1f66c1' stroke-width='2' stroke-dasharray='none'/><rect x='20' y='28' width='53' height='20' rx='10' fill='#1f66c1'/><text font-size='13'><tspan x='46' y='42'>Free</tspan></text></g>
<g class='item'><rect x='22' y='56' width='62' height='24' rx='5' fill='#fff' stroke='#c9ced8'/><text font-size='13'><tspan x='53' y='72'>Boards</tspan></text></g>
<g class='item'><rect x='29' y='102' width='48' height='24' rx='5' fill='#fff' stroke='#c9ced8'/><text font-size='13'><tspan x='53' y='118'>SSO</tspan></text></g>
</svg>
