<svg xmlns="http://www.w3.org/2000/svg" width="260" height="240" stroke="#8cc4ff" stroke-linecap="round">
  <path opacity=".28" d="M22 12l-2 18M131 44l-2 18M214 8l-2 18M74 108l-2 18M181 139l-2 18M36 187l-2 18M243 203l-2 18M122 214l-2 18"/>
  <path opacity=".16" d="M68 38l-1 11M172 76l-1 11M12 96l-1 11M238 102l-1 11M127 132l-1 11M88 176l-1 11M199 196l-1 11M104 4l-1 11"/>
</svg>
