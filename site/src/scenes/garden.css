.seesaw { transform-origin: 400px 472px; rotate: 8deg; animation: rock 1.4s ease-in-out infinite alternate }

@keyframes rock { to { rotate: -8deg } }
