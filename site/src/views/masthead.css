.masthead { display: flex; align-items: center; gap: 0.25rem; margin-bottom: 0.75rem }
.masthead h1 {
  display: flex;
  align-items: center;
  gap: 0.5rem;
  margin: 0 auto 0 0;
  font-size: 1.2rem;
  color: var(--primary-text);
}

.welcome {
  display: grid;
  justify-items: start;
  gap: 0.5rem;
  margin-top: 0.8rem;
  padding: 0.9rem 1rem;
  background: light-dark(#fcf0c0, #3a331c);
  box-shadow: 0 2px 5px #0002;
  rotate: -1deg;
}
