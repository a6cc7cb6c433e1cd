label {
  display: flex;
  flex-direction: column-reverse;
  gap: 0;
  color: var(--muted-foreground);
  font-size: 0.8rem;
  text-align: center;
}

input { width: 100%; min-height: 0 }
