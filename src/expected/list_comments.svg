<svg xmlns='http://www.w3.org/2000/svg' width='152' height='248' viewBox='-20 -20 152 248' font-family='Arial, Helvetica, Liberation Sans, sans-serif' text-anchor='middle' fill='#1f2430'>
<rect x='-20' y='-20' width='152' height='248' fill='#fff'/>
<path class='tint' d='M 5 30 A 16 16 0 0 1 21 14 L 91 14 A 16 16 0 0 1 107 30 L 107 141 A 16 16 0 0 1 91 157 L 21 157 A 16 16 0 0 1 5 141 Z' fill='#1f66c1' fill-opacity='0.08'/>
<path class='tint' d='M 11 116 A 10 10 0 0 1 21 106 L 91 106 A 10 10 0 0 1 101 116 L 101 187 A 16 16 0 0 1 85 203 L 27 203 A 16 16 0 0 1 11 187 Z' fill='#c94f0c' fill-opacity='0.08'/>
<g class='patch' fill='#fff' font-weight='bold'><path d='M 5 30 A 16 16 0 0 1 21 14 L 91 14 A 16 16 0 0 1 107 30 L 107 141 A 16 16 0 0 1 91 157 L 21 157 A 16 16 0 0 1 5 141 Z' fill='none' stroke='#1f66c1' stroke-width='2' stroke-dasharray='none'/><rect x='20' y='4' width='53' height='20' rx='10' fill='#1f66c1'/><text font-size='13'><tspan x='46' y='18'>Free</tspan></text></g>
<g class='patch' fill='#fff' font-weight='bold'><path d='M 11 116 A 10 10 0 0 1 21 106 L 91 106 A 10 10 0 0 1 101 116 L 101 187 A 16 16 0 0 1 85 203 L 27 203 A 16 16 0 0 1 11 187 Z' fill='none' stroke='#c94f0c' stroke-width='2' stroke-dasharray='none'/><rect x='20' y='96' width='60' height='20' rx='10' fill='#c94f0c'/><text font-size='13'><tspan x='50' y='110'>Team</tspan></text></g>
<g class='item'><rect x='25' y='124' width='62' height='24' rx='5' fill='#fff' stroke='#c9ced8'/><text font-size='13'><tspan x='56' y='140'>Boards</tspan></text></g>
<g class='item'><rect x='26' y='32' width='59' height='24' rx='5' fill='#fff' stroke='#c9ced8'/><text font-size='13'><tspan x='55' y='48'>Chat</tspan></text></g>
<g class='item'><rect x='26' y='60' width='59' height='24' rx='5' fill='#fff' stroke='#c9ced8'/><text font-size='13'><tspan x='55' y='76'>Export</tspan></text></g>
<g class='item'><rect x='20' y='170' width='72' height='24' rx='5' fill='#fff' stroke='#c9ced8'/><text font-size='13'><tspan x='56' y='186'>Audit log</tspan></text></g>
</svg>
