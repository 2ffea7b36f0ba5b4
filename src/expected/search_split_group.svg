<svg xmlns='http://www.w3.org/2000/svg' width='325' height='390' viewBox='-20 -20 325 390' font-family='Arial, Helvetica, Liberation Sans, sans-serif' text-anchor='middle' fill='#1f2430'>
<rect x='-20' y='-20' width='325' height='390' fill='#fff'/>
<path class='tint' d='M 25 50 A 16 16 0 0 1 41 34 L 264 34 A 16 16 0 0 1 280 50 L 280 123 A 16 16 0 0 1 264 139 L 41 139 A 16 16 0 0 1 25 123 Z' fill='#1f66c1' fill-opacity='0.08'/>
<path class='tint' d='M 159 74 A 16 16 0 0 1 175 58 L 264 58 A 10 10 0 0 1 274 68 L 274 223 A 16 16 0 0 1 258 239 L 175 239 A 16 16 0 0 1 159 223 Z' fill='#c94f0c' fill-opacity='0.08'/>
<path class='tint' d='M 5 21 A 16 16 0 0 1 21 5 L 252 5 A 16 16 0 0 1 268 21 L 268 123 A 10 10 0 0 1 258 133 L 175 133 A 10 10 0 0 1 165 123 L 165 25 A 10 10 0 0 0 155 15 L 25 15 A 10 10 0 0 0 15 25 L 15 248 A 10 10 0 0 0 25 258 L 133 258 A 16 16 0 0 1 149 274 L 149 329 A 16 16 0 0 1 133 345 L 21 345 A 16 16 0 0 1 5 329 Z' fill='#1a8547' fill-opacity='0.08'/>
<path class='tint' d='M 31 68 A 10 10 0 0 1 41 58 L 133 58 A 16 16 0 0 1 149 74 L 149 223 A 16 16 0 0 1 133 239 L 47 239 A 16 16 0 0 1 31 223 Z' fill='#a62fa8' fill-opacity='0.08'/>
<path class='tint' d='M 37 165 A 7 7 0 0 1 44 158 L 261 158 A 7 7 0 0 1 268 165 L 268 223 A 10 10 0 0 1 258 233 L 47 233 A 10 10 0 0 1 37 223 Z' fill='#c4203f' fill-opacity='0.08'/>
<path class='tint' d='M 43 187 A 5 5 0 0 1 48 182 L 133 182 A 10 10 0 0 1 143 192 L 143 329 A 10 10 0 0 1 133 339 L 53 339 A 10 10 0 0 1 43 329 Z' fill='#08808f' fill-opacity='0.08'/>
<path class='tint' d='M 37 87 A 5 5 0 0 1 42 82 L 133 82 A 10 10 0 0 1 143 92 L 143 123 A 10 10 0 0 1 133 133 L 47 133 A 10 10 0 0 1 37 123 Z' fill='#8f6d00' fill-opacity='0.08'/>
<path class='tint' d='M 159 274 A 16 16 0 0 1 175 258 L 264 258 A 16 16 0 0 1 280 274 L 280 329 A 16 16 0 0 1 264 345 L 175 345 A 16 16 0 0 1 159 329 Z' fill='#8f6d00' fill-opacity='0.08'/>
<path class='tint' d='M 165 192 A 10 10 0 0 1 175 182 L 257 182 A 5 5 0 0 1 262 187 L 262 329 A 10 10 0 0 1 252 339 L 175 339 A 10 10 0 0 1 165 329 Z' fill='#5b46c9' fill-opacity='0.08'/>
<path class='tint' d='M 49 287 A 5 5 0 0 1 54 282 L 251 282 A 5 5 0 0 1 256 287 L 256 328 A 5 5 0 0 1 251 333 L 54 333 A 5 5 0 0 1 49 328 Z' fill='#5c7a12' fill-opacity='0.08'/>
<g class='patch' fill='#fff' font-weight='bold'><path d='M 25 50 A 16 16 0 0 1 41 34 L 264 34 A 16 16 0 0 1 280 50 L 280 123 A 16 16 0 0 1 264 139 L 41 139 A 16 16 0 0 1 25 123 Z' fill='none' stroke='#1f66c1' stroke-width='2' stroke-dasharray='none'/><rect x='58' y='24' width='60' height='20' rx='10' fill='#1f66c1'/><text font-size='13'><tspan x='88' y='38'>Gas 1</tspan></text></g>
<g class='patch' fill='#fff' font-weight='bold'><path d='M 159 74 A 16 16 0 0 1 175 58 L 264 58 A 10 10 0 0 1 274 68 L 274 223 A 16 16 0 0 1 258 239 L 175 239 A 16 16 0 0 1 159 223 Z' fill='none' stroke='#c94f0c' stroke-width='2' stroke-dasharray='none'/><rect x='174' y='48' width='60' height='20' rx='10' fill='#c94f0c'/><text font-size='13'><tspan x='204' y='62'>Gas 2</tspan></text></g>
<g class='patch' fill='#fff' font-weight='bold'><path d='M 5 21 A 16 16 0 0 1 21 5 L 252 5 A 16 16 0 0 1 268 21 L 268 123 A 10 10 0 0 1 258 133 L 175 133 A 10 10 0 0 1 165 123 L 165 25 A 10 10 0 0 0 155 15 L 25 15 A 10 10 0 0 0 15 25 L 15 248 A 10 10 0 0 0 25 258 L 133 258 A 16 16 0 0 1 149 274 L 149 329 A 16 16 0 0 1 133 345 L 21 345 A 16 16 0 0 1 5 329 Z' fill='none' stroke='#1a8547' stroke-width='2' stroke-dasharray='none'/><rect x='58' y='248' width='60' height='20' rx='10' fill='#1a8547'/><text font-size='13'><tspan x='88' y='262'>Gas 3</tspan></text></g>
<g class='patch' fill='#fff' font-weight='bold'><path d='M 31 68 A 10 10 0 0 1 41 58 L 133 58 A 16 16 0 0 1 149 74 L 149 223 A 16 16 0 0 1 133 239 L 47 239 A 16 16 0 0 1 31 223 Z' fill='none' stroke='#a62fa8' stroke-width='2' stroke-dasharray='none'/><rect x='58' y='48' width='76' height='20' rx='10' fill='#a62fa8'/><text font-size='13'><tspan x='96' y='62'>Power 1</tspan></text></g>
<g class='patch' fill='#fff' font-weight='bold'><path d='M 37 165 A 7 7 0 0 1 44 158 L 261 158 A 7 7 0 0 1 268 165 L 268 223 A 10 10 0 0 1 258 233 L 47 233 A 10 10 0 0 1 37 223 Z' fill='none' stroke='#c4203f' stroke-width='2' stroke-dasharray='none'/><rect x='58' y='148' width='76' height='20' rx='10' fill='#c4203f'/><text font-size='13'><tspan x='96' y='162'>Power 2</tspan></text></g>
<g class='patch' fill='#fff' font-weight='bold'><path d='M 43 187 A 5 5 0 0 1 48 182 L 133 182 A 10 10 0 0 1 143 192 L 143 329 A 10 10 0 0 1 133 339 L 53 339 A 10 10 0 0 1 43 329 Z' fill='none' stroke='#08808f' stroke-width='2' stroke-dasharray='none'/><rect x='58' y='172' width='76' height='20' rx='10' fill='#08808f'/><text font-size='13'><tspan x='96' y='186'>Power 3</tspan></text></g>
<g class='patch' fill='#fff' font-weight='bold'><path d='M 37 87 A 5 5 0 0 1 42 82 L 133 82 A 10 10 0 0 1 143 92 L 143 123 A 10 10 0 0 1 133 133 L 47 133 A 10 10 0 0 1 37 123 Z' fill='none' stroke='#8f6d00' stroke-width='2' stroke-dasharray='none'/><rect x='58' y='72' width='73' height='20' rx='10' fill='#8f6d00'/><text font-size='13'><tspan x='94' y='86'>Water 1</tspan></text></g>
<g class='patch' fill='#fff' font-weight='bold'><path d='M 159 274 A 16 16 0 0 1 175 258 L 264 258 A 16 16 0 0 1 280 274 L 280 329 A 16 16 0 0 1 264 345 L 175 345 A 16 16 0 0 1 159 329 Z' fill='none' stroke='#8f6d00' stroke-width='2' stroke-dasharray='none'/><rect x='174' y='248' width='73' height='20' rx='10' fill='#8f6d00'/><text font-size='13'><tspan x='210' y='262'>Water 1</tspan></text></g>
<g class='patch' fill='#fff' font-weight='bold'><path d='M 165 192 A 10 10 0 0 1 175 182 L 257 182 A 5 5 0 0 1 262 187 L 262 329 A 10 10 0 0 1 252 339 L 175 339 A 10 10 0 0 1 165 329 Z' fill='none' stroke='#5b46c9' stroke-width='2' stroke-dasharray='none'/><rect x='174' y='172' width='73' height='20' rx='10' fill='#5b46c9'/><text font-size='13'><tspan x='210' y='186'>Water 2</tspan></text></g>
<g class='patch' fill='#fff' font-weight='bold'><path d='M 49 287 A 5 5 0 0 1 54 282 L 251 282 A 5 5 0 0 1 256 287 L 256 328 A 5 5 0 0 1 251 333 L 54 333 A 5 5 0 0 1 49 328 Z' fill='none' stroke='#5c7a12' stroke-width='2' stroke-dasharray='none'/><rect x='58' y='272' width='73' height='20' rx='10' fill='#5c7a12'/><text font-size='13'><tspan x='94' y='286'>Water 3</tspan></text></g>
<g class='item'><rect x='189' y='100' width='43' height='24' rx='5' fill='#fff' stroke='#c9ced8'/><text font-size='13'><tspan x='210' y='116'>Gas</tspan></text></g>
<g class='item'><rect x='62' y='100' width='68' height='24' rx='5' fill='#fff' stroke='#c9ced8'/><text font-size='13'><tspan x='96' y='116'>House 1</tspan></text></g>
<g class='item'><rect x='176' y='200' width='68' height='24' rx='5' fill='#fff' stroke='#c9ced8'/><text font-size='13'><tspan x='210' y='216'>House 2</tspan></text></g>
<g class='item'><rect x='62' y='300' width='68' height='24' rx='5' fill='#fff' stroke='#c9ced8'/><text font-size='13'><tspan x='96' y='316'>House 3</tspan></text></g>
<g class='item'><rect x='67' y='200' width='57' height='24' rx='5' fill='#fff' stroke='#c9ced8'/><text font-size='13'><tspan x='95' y='216'>Power</tspan></text></g>
<g class='item'><rect x='183' y='300' width='55' height='24' rx='5' fill='#fff' stroke='#c9ced8'/><text font-size='13'><tspan x='210' y='316'>Water</tspan></text></g>
</svg>
