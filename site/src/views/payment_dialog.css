.payments { display: grid; gap: 0.5rem }
.payments button { justify-self: stretch }
