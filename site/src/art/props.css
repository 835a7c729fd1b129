.flowing { animation: flow 0.5s linear infinite }

@keyframes flow { to { stroke-dashoffset: -32 } }
