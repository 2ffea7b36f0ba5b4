<svg xmlns='http://www.w3.org/2000/svg' width='202' height='208' viewBox='-20 -20 202 208' font-family='Arial, Helvetica, Liberation Sans, sans-serif' text-anchor='middle' fill='#1f2430'>
<rect x='-20' y='-20' width='202' height='208' fill='#fff'/>
<path class='tint' d='M 5 30 A 16 16 0 0 1 21 14 L 141 14 A 16 16 0 0 1 157 30 L 157 147 A 16 16 0 0 1 141 163 L 21 163 A 16 16 0 0 1 5 147 Z' fill='#c94f0c' fill-opacity='0.08'/>
<path class='tint' d='M 11 48 A 10 10 0 0 1 21 38 L 141 38 A 10 10 0 0 1 151 48 L 151 101 A 16 16 0 0 1 135 117 L 27 117 A 16 16 0 0 1 11 101 Z' fill='#1f66c1' fill-opacity='0.08'/>
<g class='patch' fill='#fff' font-weight='bold'><path d='M 5 30 A 16 16 0 0 1 21 14 L 141 14 A 16 16 0 0 1 157 30 L 157 147 A 16 16 0 0 1 141 163 L 21 163 A 16 16 0 0 1 5 147 Z' fill='none' stroke='#c94f0c' stroke-width='2' stroke-dasharray='none'/><rect x='20' y='4' width='52' height='20' rx='10' fill='#c94f0c'/><text font-size='13'><tspan x='46' y='18'>Plus</tspan></text></g>
<g class='patch' fill='#fff' font-weight='bold'><path d='M 11 48 A 10 10 0 0 1 21 38 L 141 38 A 10 10 0 0 1 151 48 L 151 101 A 16 16 0 0 1 135 117 L 27 117 A 16 16 0 0 1 11 101 Z' fill='none' stroke='#1f66c1' stroke-width='2' stroke-dasharray='none'/><rect x='20' y='28' width='60' height='20' rx='10' fill='#1f66c1'/><text font-size='13'><tspan x='50' y='42'>Basis</tspan></text></g>
<g class='item'><rect x='20' y='56' width='122' height='24' rx='5' fill='#fff' stroke='#c9ced8'/><text font-size='13'><tspan x='81' y='72'>Boards</tspan></text></g>
<g class='item'><rect x='20' y='84' width='122' height='24' rx='5' fill='#fff' stroke='#c9ced8'/><text font-size='13'><tspan x='81' y='100'>Speicher: 0,5 GB</tspan></text></g>
<g class='item'><rect x='29' y='130' width='104' height='24' rx='5' fill='#fff' stroke='#c9ced8'/><text font-size='13'><tspan x='81' y='146'>Import, Export</tspan></text></g>
</svg>
