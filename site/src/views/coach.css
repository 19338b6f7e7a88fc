/* There's room for her longest speech, so that nothing moves under the pointer as she talks. */
.coach { display: flex; align-items: start; gap: 12px; min-height: 5.7rem; outline: none }
svg { flex: none; width: 60px; margin-top: 2px; border-radius: 50% }
small { display: block }

@media (max-width: 1200px) {
  .coach { min-height: 7.2rem }
}

@media (max-width: 700px) {
  .coach { min-height: 8rem }
  svg { width: 44px }
  .coach blockquote { font-size: 1rem }
}
