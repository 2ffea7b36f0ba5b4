<svg xmlns='http://www.w3.org/2000/svg' width='218' height='292' viewBox='-20 -20 218 292' font-family='Arial, Helvetica, Liberation Sans, sans-serif' text-anchor='middle' fill='#1f2430'>
<rect x='-20' y='-20' width='218' height='292' fill='#fff'/>
<path class='tint' d='M 5 30 A 16 16 0 0 1 21 14 L 157 14 A 16 16 0 0 1 173 30 L 173 113 A 16 16 0 0 1 157 129 L 21 129 A 16 16 0 0 1 5 113 Z' fill='#1f66c1' fill-opacity='0.08'/>
<path class='tint' d='M 11 88 A 10 10 0 0 1 21 78 L 157 78 A 10 10 0 0 1 167 88 L 167 231 A 16 16 0 0 1 151 247 L 27 247 A 16 16 0 0 1 11 231 Z' fill='#c94f0c' fill-opacity='0.08'/>
<g class='patch' fill='#fff' font-weight='bold'><path d='M 5 30 A 16 16 0 0 1 21 14 L 157 14 A 16 16 0 0 1 173 30 L 173 113 A 16 16 0 0 1 157 129 L 21 129 A 16 16 0 0 1 5 113 Z' fill='none' stroke='#1f66c1' stroke-width='2' stroke-dasharray='none'/><rect x='20' y='4' width='53' height='20' rx='10' fill='#1f66c1'/><text font-size='13'><tspan x='46' y='18'>Free</tspan></text></g>
<g class='patch' fill='#fff' font-weight='bold'><path d='M 11 88 A 10 10 0 0 1 21 78 L 157 78 A 10 10 0 0 1 167 88 L 167 231 A 16 16 0 0 1 151 247 L 27 247 A 16 16 0 0 1 11 231 Z' fill='none' stroke='#c94f0c' stroke-width='2' stroke-dasharray='none'/><rect x='20' y='68' width='45' height='20' rx='10' fill='#c94f0c'/><text font-size='13'><tspan x='42' y='82'>Pro</tspan></text></g>
<g class='item'><rect x='58' y='96' width='62' height='24' rx='5' fill='#fff' stroke='#c9ced8'/><text font-size='13'><tspan x='89' y='112'>Boards</tspan></text></g>
<g class='item'><rect x='36' y='32' width='105' height='24' rx='5' fill='#fff' stroke='#c9ced8'/><text font-size='13'><tspan x='88' y='48'>Storage: 1 GB</tspan></text></g>
<g class='item'><rect x='20' y='142' width='138' height='24' rx='5' fill='#fff' stroke='#c9ced8'/><text font-size='13'><tspan x='89' y='158'>Storage: 10 GB</tspan></text></g>
<g class='item'><rect x='20' y='170' width='138' height='40' rx='5' fill='#fff' stroke='#c9ced8'/><text font-size='13'><tspan x='89' y='186'>Support: Phone and</tspan><tspan font-size='0'> </tspan><tspan x='89' y='202'>email</tspan></text></g>
<g class='item'><rect x='20' y='214' width='138' height='24' rx='5' fill='#fff' stroke='#c9ced8'/><text font-size='13'><tspan x='89' y='230'>Scheduled rem…</tspan></text></g>
</svg>
