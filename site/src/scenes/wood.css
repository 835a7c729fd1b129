.rain { animation: fall 0.5s linear infinite }

@keyframes fall { to { stroke-dashoffset: -90 } }
