.oar { rotate: 16deg; animation: pull 1.1s ease-in-out infinite alternate }
.gust { animation: blow 0.5s linear infinite }

@keyframes pull { to { rotate: -8deg } }
@keyframes blow { to { stroke-dashoffset: -74 } }
