.snow {
  position: fixed;
  inset: 0;
  z-index: -1;
  overflow: hidden;
}

span {
  position: absolute;
  top: -5px;
  aspect-ratio: 1;
  border-radius: 50%;
  background: #bfe3f5;
  opacity: 0.22;
  animation: drift linear infinite;
}

@keyframes drift {
  to { translate: 4vw 101vh }
}
