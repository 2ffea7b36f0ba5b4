<svg xmlns='http://www.w3.org/2000/svg' width='163' height='208' viewBox='-20 -20 163 208' font-family='Arial, Helvetica, Liberation Sans, sans-serif' text-anchor='middle' fill='#1f2430'>
<rect x='-20' y='-20' width='163' height='208' fill='#fff'/>
<path class='tint' d='M 5 30 A 16 16 0 0 1 21 14 L 102 14 A 16 16 0 0 1 118 30 L 118 147 A 16 16 0 0 1 102 163 L 21 163 A 16 16 0 0 1 5 147 Z' fill='#c94f0c' fill-opacity='0.08'/>
<path class='tint' d='M 11 48 A 10 10 0 0 1 21 38 L 102 38 A 10 10 0 0 1 112 48 L 112 101 A 16 16 0 0 1 96 117 L 27 117 A 16 16 0 0 1 11 101 Z' fill='#1f66c1' fill-opacity='0.08'/>
<g class='patch' fill='#fff' font-weight='bold'><path d='M 5 30 A 16 16 0 0 1 21 14 L 102 14 A 16 16 0 0 1 118 30 L 118 147 A 16 16 0 0 1 102 163 L 21 163 A 16 16 0 0 1 5 147 Z' fill='none' stroke='#c94f0c' stroke-width='2' stroke-dasharray='none'/><rect x='20' y='4' width='60' height='20' rx='10' fill='#c94f0c'/><text font-size='13'><tspan x='50' y='18'>Team</tspan></text></g>
<g class='patch' fill='#fff' font-weight='bold'><path d='M 11 48 A 10 10 0 0 1 21 38 L 102 38 A 10 10 0 0 1 112 48 L 112 101 A 16 16 0 0 1 96 117 L 27 117 A 16 16 0 0 1 11 101 Z' fill='none' stroke='#1f66c1' stroke-width='2' stroke-dasharray='none'/><rect x='20' y='28' width='45' height='20' rx='10' fill='#1f66c1'/><text font-size='13'><tspan x='42' y='42'>Pro</tspan></text></g>
<g class='item'><rect x='20' y='56' width='83' height='24' rx='5' fill='#fff' stroke='#c9ced8'/><text font-size='13'><tspan x='61' y='72'>Comments</tspan></text></g>
<g class='item'><rect x='20' y='84' width='83' height='24' rx='5' fill='#fff' stroke='#c9ced8'/><text font-size='13'><tspan x='61' y='100'>Boards</tspan></text></g>
<g class='item'><rect x='25' y='130' width='72' height='24' rx='5' fill='#fff' stroke='#c9ced8'/><text font-size='13'><tspan x='61' y='146'>Audit log</tspan></text></g>
</svg>
