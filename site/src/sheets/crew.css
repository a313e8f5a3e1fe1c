section { display: block; margin-top: 1.5rem; break-before: page }
h3 { margin: 0; font: 600 1.5rem var(--font-heading) }
p { margin: .2rem 0 .6rem }
b { font-weight: 500 }
small { display: block; line-height: 1.3; overflow-wrap: anywhere }
.for-rain { padding-left: .6rem; border-left: 4px solid #3d8be0 }
.for-rain b { font-weight: 700 }
