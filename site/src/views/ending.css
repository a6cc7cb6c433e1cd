.verdict { align-self: center; animation: surface 700ms ease-out }
h2 { margin: 0; color: var(--route); font: 700 1.6rem var(--font-heading) }
p { margin: 0; color: #9db2c1; font-size: 0.85rem }

.again { display: grid; align-content: center; gap: 0.4rem }
.primary { font-size: 1.05rem; font-weight: 700 }

@keyframes surface {
  from { opacity: 0; translate: 0 1rem }
}

@media (44rem < width <= 76rem) {
  .again { grid-auto-flow: column; justify-content: end }
}

@media (max-width: 60rem) {
  .verdict { text-align: center }
}
