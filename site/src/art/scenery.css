.waves { animation: roll 5s linear infinite }

@keyframes roll { to { transform: translateX(100px) } }
