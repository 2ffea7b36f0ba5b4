<svg xmlns='http://www.w3.org/2000/svg' width='251' height='168' viewBox='-20 -20 251 168' font-family='Arial, Helvetica, Liberation Sans, sans-serif' text-anchor='middle' fill='#1f2430'>
<rect x='-20' y='-20' width='251' height='168' fill='#fff'/>
<path class='tint' d='M 5 30 A 16 16 0 0 1 21 14 L 110 14 A 16 16 0 0 1 126 30 L 126 107 A 16 16 0 0 1 110 123 L 21 123 A 16 16 0 0 1 5 107 Z' fill='#1f66c1' fill-opacity='0.08'/>
<path class='tint' d='M 80 54 A 16 16 0 0 1 96 38 L 190 38 A 16 16 0 0 1 206 54 L 206 101 A 16 16 0 0 1 190 117 L 96 117 A 16 16 0 0 1 80 101 Z' fill='#c94f0c' fill-opacity='0.08'/>
<g class='patch' fill='#fff' font-weight='bold'><path d='M 5 30 A 16 16 0 0 1 21 14 L 110 14 A 16 16 0 0 1 126 30 L 126 107 A 16 16 0 0 1 110 123 L 21 123 A 16 16 0 0 1 5 107 Z' fill='none' stroke='#1f66c1' stroke-width='2' stroke-dasharray='none'/><rect x='14' y='4' width='45' height='20' rx='10' fill='#1f66c1'/><text font-size='13'><tspan x='36' y='18'>Pro</tspan></text></g>
<g class='patch' fill='#fff' font-weight='bold'><path d='M 80 54 A 16 16 0 0 1 96 38 L 190 38 A 16 16 0 0 1 206 54 L 206 101 A 16 16 0 0 1 190 117 L 96 117 A 16 16 0 0 1 80 101 Z' fill='none' stroke='#c94f0c' stroke-width='2' stroke-dasharray='none'/><rect x='139' y='28' width='54' height='20' rx='10' fill='#c94f0c'/><text font-size='13'><tspan x='166' y='42'>Pro+</tspan></text></g>
<g class='item'><rect x='89' y='70' width='28' height='24' rx='5' fill='#fff' stroke='#c9ced8'/><text font-size='13'><tspan x='103' y='86'>C</tspan></text></g>
<g class='item'><rect x='14' y='70' width='53' height='24' rx='5' fill='#fff' stroke='#c9ced8'/><text font-size='13'><tspan x='40' y='86'>Email</tspan></text></g>
<g class='item'><rect x='139' y='56' width='58' height='24' rx='5' fill='#fff' stroke='#c9ced8'/><text font-size='13'><tspan x='168' y='72'>C++</tspan></text></g>
<g class='item'><rect x='139' y='84' width='58' height='24' rx='5' fill='#fff' stroke='#c9ced8'/><text font-size='13'><tspan x='168' y='100'>E-mail</tspan></text></g>
</svg>
