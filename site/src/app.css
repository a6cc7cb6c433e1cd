.page { min-height: 100dvh; background: radial-gradient(ellipse at 50% 42%, #10293a, #07141f 55%, #03090f) }
main { height: 85dvh }
