.tried { display: grid; gap: 0.2rem; max-width: 30rem; padding-block: 0.4rem; white-space: normal }
.wording { font-size: 1.05rem; line-height: 1.35 }
